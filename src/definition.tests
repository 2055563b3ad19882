import ./problems { Refusal }

fn defects(attributes: [Text], page_size: PageSize = 100) -> Definition {
  Definition.parse(["line:number", "day:date", "defect:text:8"], attributes, page_size, 3, 25)
}

test "a block holds whole rows on each of its pages" {
  definition = defects(["day"])
  expect definition.row_size() == 22
  expect definition.rows_per_page() == 4 and definition.rows_per_block() == 12
}

test "an attribute offers the listed grains, or else the usual ones" {
  definition = defects(["defect", "line:1,10", "day"])
  expect definition.grouping_label(definition.finest_grouping()) == "defect:exact line:1 day:day"
  expect definition.grouping_label([0, 1, 4]) == "defect:exact line:10 day:year"
}

test "a definition that can't work is refused" {
  expect defects([]) fails Refusal { message: "a table needs a column to group by" }
  expect defects(["shift"]) fails Refusal { message: "there's no column named shift" }
  expect defects(["day", "day:week"]) fails Refusal { message: "day is grouped by twice" }
  expect defects([each("day:week,day", "line:5,5", "day:")]) fails Refusal { .. }
  expect defects(["day"], 21) fails Refusal {
    message: "a row takes 22 bytes, and a page has only 21",
  }

  expect Definition.parse(["a:date", "a:number"], ["a"], 100, 1, 25) fails Refusal {
    message: "there are two columns named a",
  }
}
