# Checks a survey from census.py on all 18 questions, and then on five sets of 8:
#   PROGRAM=tmp/main sh slow/load.sh SURVEY COPY
set -e
all=$(head -n 1 "$1" | cut -d , -f 3-)
for fields in "$all" \
  age,sex,province,marital,education,labour,occupation,income \
  age,sex,district,birthplace,citizenship,arrival,language,religion \
  sex,province,marital,household,tenure,dwelling,citizenship,labour \
  province,district,age,education,occupation,industry,income,language \
  age,sex,province,household,dwelling,religion,education,industry
do
  "$PROGRAM" "$1" --fields "$fields" --min-count 5 --out "$2"
done
