// Writes a survey's results for the operator.
import printf
import unicode
import ./totals { Totals }

pub fn totals_table(totals: Totals) -> Text {
  rounded = Int.of(totals.file_bytes).map(bytes => printf.format_size(bytes, :binary))
  rows: List<List<Text>> = [
    ["  files", totals.files.with_commas()],
    ["  folders", totals.folders.with_commas()],
    ["  links", totals.links.with_commas()],
    ["  others", totals.others.with_commas()],
    ["  bytes in files", totals.file_bytes.text().with_commas(), rounded else "over 8 EiB"],
  ]

  "Totals\n" + unicode.format_table(rows, [:left, :right])
}
