test "a name has the smaller type if it's long, or has a word that's too wide" {
  expect fit(
    each("CONTRACEPTIVES", "Recommendations", "(CONSULTATION)", "a ".repeat(18) + "a")
  ).is_small
  expect not fit(
    each("IMMUNISATION", "CONSULTATION", "TELE-CONSULTATION", "a ".repeat(18))
  ).is_small
}

test "words that are joined by a sign are parted only if they wouldn't fit on one line" {
  expect fit("MAM/SAM CHILD FOLLOW-UP").pieces == ["MAM/SAM CHILD FOLLOW-UP"]
  expect fit("PREGNANT/LACTATING WOMEN").pieces == ["PREGNANT/", "LACTATING WOMEN"]
  expect fit("ANAEMIA(SEVERE)").pieces == ["ANAEMIA", "(SEVERE)"]
}

test "a name in another script is left as it is" {
  name = "गर्भावस्था/प्रसवोत्तर जाँच"
  expect fit(name) == Lettering { is_small: false, pieces: [name] }
}

test "the pieces spell the name" (name: Text) { expect fit(name).pieces.join("") == name }
