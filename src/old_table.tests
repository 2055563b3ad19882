// A table that was written before there were families, and is partway through a regrouping.
import codec
import server/scenarios { write_file }
import ./helpers { give_families, output, status_of, with_empty_table }

const old_catalog = """
  AwAAAAAAAACXAAAAAAAAAI/IglsGi+I1hK9dzrek0bTYQgEAZACDGlCvmYerogLfJ8CrAMIO9hlWURlWUQHB2PNEZGVudAEb
  Y1LvIgGDGlCvmYerogLfJ8CrAMIO9hlXURlXUQHB2PNEY2hpcAEbo7w6DwGFazqBYY+QP+Fl6aIC3yf7mgBiwLLFwJtDAWHA
  zAEYGaIC3zBQO0NkYXnAKwhGZGVmZWN0wdjzBgEYGAMAAAAAAAAALwAAAAAAAADJk53qEvVYjYL/CfqyYgKDGlCvmYerogLf
  J8CrAMIO9hlWURlcUQHB2PNEZGVudAEbY1LvIkEA
  """

const old_pages = """
  VlEAAAQAZGVudAAAAAAAAAAAAAAAAAAAV1EAAAQAY2hpcAAAAAAAAAAAAAAAAAAAVlEAAAQAZGVudAAAAAAAAAAAAAAAAAAA
  """

fn decoded(lines: Str) -> List<u8> {
  codec.from_base64(lines.replace("\n", "")) else panic("it's base64")
}

test "a table from before families answers as it did, and takes a list" with scenarios {
  with_empty_table(() => {
    write_file("t/catalog", decoded(old_catalog))
    write_file("t/pages", decoded(old_pages))
    expect status_of("grouping") == "day:week defect:exact (regrouping, 1 block to move)"
    expect output("t query") == "day,defect\n2027-01-05,chip\n2027-01-04,dent\n"

    expect give_families("chip,edge dent,edge") == "defect has 2 families\n"
    expect output("t check") == "ok\n"
  })
}
