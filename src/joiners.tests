fn joined(joiners: Str, items: Str) -> Text {
  json.decode_strict<Joiners>(joiners).join(items.words().map(item => copy item))
}

const all_three = `{"between":",","last":"&","pair":"+"}`

test joined {
  all_three, ""                                 => ""
  all_three, "a"                                => "a"
  all_three, "a b"                              => "a+b"
  all_three, "a b c"                            => "a,b&c"
  all_three, "b a a b"                          => "b,a,a&b"
  `{"between":","}`, "a b"                      => "a,b"
  `{"between":",","last":"&"}`, "a b"           => "a&b"
  `{"between":",","pair":"+"}`, "a b c"         => "a,b,c"
  `{"between":",","last":"&","pair":""}`, "a b" => "ab"
}

test "no item is dropped or changed, even one that's empty or repeated" (items: List<Text>) {
  expect Joiners { between: ", " }.join(items) == items.join(", ")
}
