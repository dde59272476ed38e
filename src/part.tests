fn is_read(text: Str) -> Bool { json.try_decode<Part>(text) is not none }

fn splitter_json(shares: Str) -> Text {
  `{"kind":"splitter","name":"cube","from":"master","shares":` + shares + "}"
}

fn shifter_json(shift_khz: Str) -> Text {
  `{"kind":"shifter","name":"aom","from":"master","min_khz":70,"max_khz":90,"shift_khz":`
    + shift_khz
    + "}"
}

test "a splitter's shares can't add up to more than its light" {
  expect is_read(splitter_json(each("[0.3,0.7]", "[0.3,0.3,0.3]", "[0,1]")))
  expect not is_read(splitter_json(each("[0.3,0.700001]", "[1.5,-0.5]", "[1]", "[]")))
}

test "a shift is a whole number of kilohertz within its range" {
  expect is_read(shifter_json(each("70", "90")))
  expect not is_read(shifter_json(each("69", "91", "80.5", "-80")))
}

fn tie_json(range: Str) -> Text {
  `{"kind":"tied_laser","name":"cooler","power_mw":1.000000,"tied_to":"master","offset_khz":80`
    + range
    + "}"
}

fn range_json(min_khz: Int, max_khz: Int) -> Text {
  ",\"min_offset_khz\":{min_khz},\"max_offset_khz\":{max_khz}"
}

test "a tie has both ends of a range around its offset, or neither, and is shown as it was given" {
  given = tie_json(each("", range_json(80, 80), range_json(-5_000_000_000_000, 5_000_000_000_000)))
  expect json.encode(json.decode<Part>(given)) == given
  expect is_read(tie_json(`,"min_offset_khz":null,"max_offset_khz":null`))
}

test "a tie's range can't lack an end, leave out its offset or pass the bounds of an offset" {
  expect not is_read(
    tie_json(
      each(
        `,"min_offset_khz":70`,
        `,"max_offset_khz":90`,
        `,"min_offset_khz":70,"max_offset_khz":null`,
        range_json(81, 90),
        range_json(70, 79),
        range_json(90, 70),
        range_json(-5_000_000_000_001, 90),
        range_json(70, 5_000_000_000_001),
      )
    )
  )
}

test "a name can go in a URL" {
  expect is_name(each("a", "MOT-x_2.1")) and is_name("n".repeat(40))
  expect not is_name(each("", "..", "a/b", "a b", "é")) and not is_name("n".repeat(41))
}
