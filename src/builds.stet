// The files that each program had when it was built. They're only recorded in memory, since a
// record on the disk could be lost or changed along with them.
import ./stamps { Stamps }

pub shared port Builds = BuiltFiles { record, files_of }

pub type BuiltFiles { by_program: Map<Text, Stamps> }

pub fn BuiltFiles.new() -> BuiltFiles { BuiltFiles { by_program: Map() } }

pub fn BuiltFiles.record(edit self, program: Str, take files: Stamps) {
  @by_program[program] = files
}

pub fn BuiltFiles.files_of(self, program: Str) -> Stamps? { @by_program.get(program) }
