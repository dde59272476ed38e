fn is_read(text: Str) -> Bool { json.try_decode<Part>(text) is not none }

fn splitter_json(shares: Str) -> Text {
  `{"kind":"splitter","name":"cube","from":"master","shares":` + shares + "}"
}

fn shifter_json(shift_khz: Str) -> Text {
  `{"kind":"shifter","name":"aom","from":"master","min_khz":70,"max_khz":90,"shift_khz":`
    + shift_khz
    + "}"
}

test "a splitter's shares can't add up to more than its light" {
  expect is_read(splitter_json(each("[0.3,0.7]", "[0.3,0.3,0.3]", "[0,1]")))
  expect not is_read(splitter_json(each("[0.3,0.700001]", "[1.5,-0.5]", "[1]", "[]")))
}

test "a shift is a whole number of kilohertz within its range" {
  expect is_read(shifter_json(each("70", "90")))
  expect not is_read(shifter_json(each("69", "91", "80.5", "-80")))
}

test "a name can go in a URL" {
  expect is_name(each("a", "MOT-x_2.1")) and is_name("n".repeat(40))
  expect not is_name(each("", "..", "a/b", "a b", "é")) and not is_name("n".repeat(41))
}
