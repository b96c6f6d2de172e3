// Opens and reads the survey, and notices if it changes during the run.
import csv
import file_details
import io
import unix
import ./column { Column }
import ./failure { Failure }
import ./piece { Malformed }
import ./survey { Survey }

const survey_changed = "the survey changed while it was being checked"

// Where the survey's text is. A regular file is opened just once, and comes with its metadata from
// before that. Anything else, such as a pipe, can't be read again, so its text is held in memory.
pub type Source = file(io.File, before: unix.Metadata) | text(Text, is_piped: Bool)

pub fn Source.open(path: Path) -> Source {
  {
    before = file_details.metadata(path, follow: true)
    if before?.kind is some(kind) and kind is not :file {
      // Some shells make their pipes from sockets.
      return :text(io.read_text(path), kind is :pipe | :socket)
    }

    file = io.open(path)
    Source.file(file, before else fail Failure.bad_survey(survey_changed))
  } catch io.Error(e) {
    fail Failure.bad_survey("{e}")
  }
}

pub data Input { original: Survey, columns: List<Column> }

pub fn read_survey(source: Source, names: [Text], placeholder: Str) -> Input {
  match source {
    :file(file, before) => read_in_pieces(file, before.size, names, placeholder) else read_whole(
      file.read_all().into_text() else fail file.error(:not_utf8),
      names,
      placeholder,
    )
    :text(text, _) => read_whole(text, names, placeholder)
  } catch e {
    fail Failure.bad_survey(match e {
      io.Error(reason) => "{reason}"
      csv.ParseError(reason) => "the survey isn't valid CSV: {reason}"
      survey.Problem(:no_header) => "the survey has no header row"
      survey.Problem(:unknown_field(name)) => "the survey has no field \"{name}\""
      survey.Problem(:too_many_records) => "the survey has more than 500 million records"
    })
  }
}

// Returns none if the survey has to be read whole instead.
fn read_in_pieces(file: io.File, size: Size, names: [Text], placeholder: Str) -> Input? {
  (original, columns) = survey.read_by_lines(
    size,
    names,
    placeholder,
    survey.default_piece_size,
    (at, edit buffer) => { file.read_at(at, edit buffer) },
  ) catch e {
    match e {
      Malformed(_) | survey.Changed(_) => return none
      io.Error(reason) => fail reason
      csv.ParseError(reason) => fail reason
      survey.Problem(problem) => fail problem
    }
  }

  Input { original, columns }
}

// This way also reads cells with line breaks, and it says what's wrong with a record.
fn read_whole(text: Str, names: [Text], placeholder: Str) -> Input {
  (original, columns) = survey.read_text(text, names, placeholder, survey.default_piece_size)
  Input { original, columns }
}

pub fn Source.reread(self, part: survey.Piece) -> survey.Reread {
  part.reread((at, edit buffer) => @read_at(at, edit buffer)) catch e {
    fail Failure.bad_survey(match e {
      io.Error(reason) => "{reason}"
      survey.Changed(_) => survey_changed
    })
  }
}

fn Source.read_at(self, at: Int, edit buffer: [u8]) -> Int {
  match self {
    :file(file, _) => file.read_at(at, edit buffer)
    :text(text, _) => survey.read_from_text(text, at, edit buffer)
  }
}

// Fails if the file has been written to. `checked` is the pieces that have been read from it.
pub fn Source.refuse_if_changed(self, checked: [survey.Piece]) {
  :file(file, before) = self else return
  now = file_details.metadata_of(file) catch e { fail Failure.bad_survey("{e}") }
  if now.size != before.size or now.modified != before.modified {
    fail Failure.bad_survey(survey_changed)
  }

  // A writer can put `modified` back, but not `changed`. A new name or mode moves that too, so only
  // the bytes can tell which it was.
  if now.changed != before.changed { @verify_pieces(checked) }
}

// Fails unless the pieces have the same bytes as when they were first read.
pub fn Source.verify_pieces(self, pieces: [survey.Piece]) {
  for part in pieces { _ = @reread(part) }
}
