// Writes the copy to --out, whole or not at all, and never over the survey.
import cores
import file_changes
import io
import parallel
import sockets
import ./failure { Failure }
import ./marks { Marks }
import ./source { Source }
import ./survey { Survey }

// The copy is made this many pieces at a time.
pub const write_batch_size = 32

// After a signal, this is how long a run has to remove its unfinished copy.
const stop_grace = 5s

pub fn refuse_overwriting(out: Path, survey_path: Path, source: Source) {
  {
    if io.is_same_file(survey_path, out) { fail Failure.bad_options("--out is the survey itself") }

    if source is :text(_, true) and io.stat(out)?.kind == :file {
      fail Failure.bad_options(
        "--out already exists, and the piped survey could come from it, so give the copy a new name"
      )
    }
  } catch io.Error(e) {
    fail Failure.write_failed("the copy wasn't written: {e}")
  }
}

// The copy is a hidden file until it's whole. A signal cancels the write, which removes that.
pub fn save(out: Path, source: Source, original: Survey, blanks: [List<Marks>]) {
  (_, received) = sockets.until_signal([:int, :term, :hup, :quit], stop_grace, () => {
    write_copy(out, source, original, blanks)
  }) catch io.Error(e) {
    fail Failure.write_failed("the copy wasn't written: {e}")
  }

  if received is some(signal) { Signals.exit_with_signal(signal) }
}

pub fn write_copy(out: Path, source: Source, original: Survey, blanks: [List<Marks>]) {
  // Like each piece, the header is copied only if it reads the same twice.
  _ = source.reread(original.header_piece)
  if io.stat(out)?.kind == :char_device {
    discard_copy(out, source, original)
  } else {
    replace_file(out, source, original, blanks)
  }
}

// The other cores prepare a batch of pieces while this one writes the last. All the writes have to
// come from one core, or the disk doesn't start on them until the sync.
fn replace_file(out: Path, source: Source, original: Survey, blanks: [List<Marks>]) {
  file_changes.save_by_writer(out, writer => {
    var ready: List<List<u8>> = [copy original.header.bytes]
    for batch in original.pieces.chunks(write_batch_size) {
      texts = cores.map(batch, part => source.reread(part))
      (_, next) = parallel.both_complete(
        () => {
          for copied in ready { writer.add(copied) }
        },
        () => parallel.map(texts, text => original.copy_of(text, blanks)),
      )
      ready = next
    }

    for copied in ready { writer.add(copied) }

    // The sync can take a while, so the last look at the survey comes after it.
    writer.sync()
    source.refuse_if_changed(original.all_pieces())
  })
}

// `save_with` refuses every device but /dev/null. There's no need to make a copy for that, but the
// report still has to be of a survey that hasn't changed.
fn discard_copy(device: Path, source: Source, original: Survey) {
  io.save_with(device, _ => {
    source.verify_pieces(original.pieces)
    source.refuse_if_changed(original.all_pieces())
  })
}
