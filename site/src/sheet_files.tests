import ./helpers { sheet_problems, two_places }

test "a file is known by its heading" {
  expect recognize(two_places) == :places
  expect recognize("ID;Date;From;To;Head\n") == :shipments
  expect recognize("Dear diary") is none and recognize("") is none
}

test "shipments that note a driver's name and a kind of cattle are still shipments" {
  expect recognize("id,date,from,to,head,name,kind\n") == :shipments
}

test "a file that can only be read as one sheet is known as that, whatever else it has" {
  columns = Sheet.all.flat_map(sheet => sheet.required)
  chosen = each(1..512)
  var names = List<Text>()
  for i, name in columns {
    if (chosen >> i) % 2 == 1 { names.push(name) }
  }

  heading = names.join(",")
  is_places = sheet_problems(heading, "").is_empty()
  is_shipments = sheet_problems("", heading).is_empty()
  if is_places != is_shipments {
    expect recognize(heading) == (if is_places { Sheet.places } else { Sheet.shipments })
  }
}
