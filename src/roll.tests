import ./trial { Trial }

test "a member isn't counted twice because her name was typed another way" {
  var sitting = Trial()
  sitting.play("\"Siân Orr\" arrives")
  again = each("Sia\u{302}n Orr", "Siân\u{a0}Orr")
  expect sitting.reject("\"{again}\" arrives") == "Siân Orr is already present"
}

test "a member isn't counted twice because her name was typed in other capitals" {
  names = each(
    ["Hal", "hal"],
    ["Émile", "éMILE"],
    ["Siân Orr", "SIA\u{302}N orr"],
    ["Οδυσσεύς", "ΟΔΥΣΣΕΎΣ"],
    ["Weiß", "WEISS"],
    ["Işık", "IŞIK"],
  )
  (first, again) = each((names[0], names[1]), (names[1], names[0]))
  message = "{unicode.nfc(first)} is already present"
  var sitting = Trial()
  expect sitting.reject("\"{first}\" arrives\n\"{again}\" arrives") == message
  sitting.play("sitting closes")
  expect sitting.reject("sitting 2027-01-09, present \"{first}\", Ada, \"{again}\"") == message
}

test "names that differ in more than capitals are two members" {
  (first, second) = each(("Zoë", "Zoe"), ("Zoë", "ZOE"), ("Weiß", "Weiss"), ("Sıla", "Sila"))
  var sitting = Trial()
  sitting.play("{first} arrives\n{second} arrives")
}

test "a member acts only under her exact name, and one who has left keeps nobody out" {
  var sitting = Trial()
  line = each(
    "ada leaves",
    "ada speaks",
    `ada moves main "Go."`,
    `Ben moves main "Go.", seconded by ada`,
  )
  expect sitting.reject(line) == "ada isn't present"
  sitting.play("Ada leaves\nada arrives")
  expect sitting.reject("Ada arrives") == "ada is already present"
}
