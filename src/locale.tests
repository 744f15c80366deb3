fn spelling(text: Str) -> Text { parse(text)?.tag else "invalid" }

test spelling {
  "EN"                 => "en"
  "pt_br"              => "pt-BR"
  "ZH-hant-tw"         => "zh-Hant-TW"
  "es-419"             => "es-419"
  ""                   => "invalid"
  "e"                  => "invalid"
  "en-"                => "invalid"
  "12"                 => "invalid"
  "../en"              => "invalid"
  "en-toolongtag"      => "invalid"
  "aa-b-c-d-e-f-g-h-i" => "invalid"
}

fn chain_of(tags: Str) -> Text {
  chain(tags.words().map(tag => parse(tag) else panic("bad tag"))).map(each => each.tag).join(" ")
}

test chain_of {
  "zh-Hant-TW"   => "zh-Hant-TW zh-Hant zh"
  "de-CH-x-bank" => "de-CH-x-bank de-CH de"
  "gl es-ES en"  => "gl es-ES es en"
  "en-GB en-US"  => "en-GB en en-US"
  "fr fr-CA fr"  => "fr fr-CA"
  "fil fi"       => "fil fi"
  "de-u-co-x-a"  => "de-u-co-x-a de-u-co de"
  ""             => ""
}
