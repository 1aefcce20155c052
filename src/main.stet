// albums FILE [--print]
//
// Divides keepsakes among cousins. The table is kept in FILE, and is saved after every change.
import cli
import io
import ./family { Family }
import ./file_commands
import ./packing
import ./session
import ./sheet_files
import ./table_file { TableFile }

// Nothing writes to the disk but the save, which looks at what it would replace, the rescue and
// the score sheets, which replace nothing, and the lists.
claim never uses files except [
  files.read,
  TableFile.save,
  table_file.rescue,
  sheet_files.send,
  file_commands.write_lists,
]

// Divides keepsakes among cousins, and keeps the table in FILE.
data Options {
  file: cli.File,
  print: Bool,  // print the packing lists and the copies to make, without opening the table
}

Options is cli.Cli { file as "FILE" }

fn print_lists(family: Family) -> u8 {
  if not family.is_divided() { return io.report(1, "albums: nothing has been divided yet") }
  io.write_stdout(packing.printout(family)) catch e {
    return io.report(1, "albums: output was lost: {e}")
  }

  0
}

fn main() -> u8 {
  options = cli.read<Options>("albums") catch e { return cli.report(e) }
  (file, family) = table_file.open(options.file.path()) catch e {
    return io.report(1, "albums: can't read a table from {options.file}: {e}")
  }

  if options.print {
    if not file.exists() {
      return io.report(1, "albums: there's no file {options.file}")
    }

    return print_lists(family)
  }

  session.edit_table(file, family)
}
