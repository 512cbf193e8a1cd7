// Keeps track of what runs have written, so that a run replaces no file of the user's own.
part of ledger

fn hash_output(contents: [u8]) -> Text { codec.hex(sha256.sha256(contents)) }

// Whether some run wrote just these bytes to that path.
pub fn Ledger.wrote(self, path: Str, contents: [u8]) -> Bool {
  @outputs.get(path) is some(hashes) and hashes.has(hash_output(contents))
}

pub fn Ledger.note_written(edit self, path: Str, contents: [u8]) {
  claim identical(self, Ledger { ..old self, outputs: @outputs })

  @outputs.get_or_insert(path, Set()).add(hash_output(contents))
}

// Notes that the run wrote the scenes that it had read, once corrected, to `path`.
pub fn Ledger.note_output(edit self, run: Run, path: Str) {
  claim identical(@versions, old @versions) and @replacements == old @replacements

  @note_file(path, run)
}
