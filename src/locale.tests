fn spelling(text: Str) -> Text { parse(text)?.tag else "invalid" }

test spelling {
  "EN"                 => "en"
  "pt_br"              => "pt-BR"
  "ZH-hant-tw"         => "zh-Hant-TW"
  "es-419"             => "es-419"
  ""                   => "invalid"
  "e"                  => "invalid"
  "en-"                => "invalid"
  "12"                 => "invalid"
  "../en"              => "invalid"
  "en-toolongtag"      => "invalid"
  "aa-b-c-d-e-f-g-h-i" => "invalid"
}
