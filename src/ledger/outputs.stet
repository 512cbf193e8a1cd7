// Keeps track of what runs have written, so that a run replaces no file of the user's own. Each
// `folder` here is a full path.
part of ledger

// The files that a run writes in the folder that --out names.
pub table Output | file_name: Str {
  scenes         | "scenes.ini"
  history        | "history.txt"
}

fn Output.path_in(self, folder: Str) -> Text { "{folder}/{@file_name}" }

fn Output.could_be_at(self, path: Str) -> Bool { path.ends_with("/{@file_name}") }

fn hash_output(contents: [u8]) -> Text { codec.hex(sha256.sha256(contents)) }

// Whether some run wrote just these bytes as that output.
pub fn Ledger.wrote(self, folder: Str, output: Output, contents: [u8]) -> Bool {
  @outputs.get(output.path_in(folder)) is some(hashes) and hashes.has(hash_output(contents))
}

// Records what the run is about to write.
pub fn Ledger.record_outputs(edit self, run: Run, folder: Str, corrected: [u8], history: [u8]) {
  claim identical(@versions, old @versions) and @replacements == old @replacements

  @note_file(Output.scenes.path_in(folder), run)
  @note_written(Output.scenes.path_in(folder), corrected)
  @note_written(Output.history.path_in(folder), history)
}

fn Ledger.note_written(edit self, path: Str, contents: [u8]) {
  claim identical(self, Ledger { ..old self, outputs: @outputs })

  @outputs.get_or_insert(path, Set()).add(hash_output(contents))
}
