# Writes a census-like survey to time the program on: python3 slow/census.py RECORDS FILE
import itertools
import random
import sys

# Each question has a name, a number of categories, a form for its answers, the question that it
# partly depends on, and a test on earlier answers that says whether it applies.
QUESTIONS = [
    ("age", 100, "{}", None, None),
    ("sex", 2, "s{}", None, None),
    ("province", 13, "pr{:02}", None, None),
    ("district", 290, "cd{:03}", "province", None),
    ("marital", 6, "m{}", "age", lambda a: a["age"] % 7 != 6),
    ("household", 8, "{}", "marital", None),
    ("tenure", 3, "t{}", "household", None),
    ("dwelling", 9, "dw{}", "tenure", None),
    ("birthplace", 200, "pob{:03}", "province", None),
    ("citizenship", 4, "c{}", "birthplace", None),
    ("arrival", 60, "y{:02}", "age", lambda a: a["birthplace"] > 2),
    ("language", 120, "lan{:03}", "birthplace", None),
    ("religion", 25, "rel{:02}", "birthplace", None),
    ("education", 14, "edu{:02}", "age", lambda a: a["age"] % 7 != 6),
    ("labour", 5, "lfs{}", "education", lambda a: a["age"] % 7 != 6),
    ("occupation", 500, "{:05}", "education", lambda a: a["labour"] in (0, 1)),
    ("industry", 20, "ind{:02}", "occupation", lambda a: a["labour"] in (0, 1)),
    ("income", 5000, "{}00", "education", lambda a: a["age"] % 7 != 6),
]


def write_survey(record_count, path):
    rng = random.Random(1)
    draws = {}
    for name, count, *_ in QUESTIONS:
        weights = list(itertools.accumulate(1 / (n + 1) ** 1.1 for n in range(count)))
        draws[name] = rng.choices(range(count), cum_weights=weights, k=record_count)

    with open(path, "w") as file:
        file.write(",".join(["id", "weight", *draws]) + "\n")
        for record in range(record_count):
            answers, cells = {}, [str(record + 1), f"{rng.uniform(5, 120):.2f}"]
            for name, count, form, parent, applies in QUESTIONS:
                answer = draws[name][record]
                if parent and answers[parent] is not None and rng.random() < 0.5:
                    answer = (answers[parent] * 7 + answer % (count // 10 + 1)) % count
                answers[name] = answer if not applies or applies(answers) else None
                cells.append("" if answers[name] is None else form.format(answer))
            file.write(",".join(cells) + "\n")


write_survey(int(sys.argv[1]), sys.argv[2])
