fn Lineup.titles(self) -> Text { @riders.map(rider => rider.title()).join(" ") }

test "someone alone rides with Ada, Bram and so on" {
  expect Lineup.alone().titles() == "You Ada Bram Cleo Dev"
  expect Lineup.alone(6).titles() == "You Ada Bram Cleo Dev Esme"
  expect Lineup.alone(2).people() == [:you]
}

test "the people come first, as listed, with capital initials" {
  expect Lineup.named("tom,McKay,z,abcdefgH", 4).titles() == "Tom McKay Z AbcdefgH"
}

test "there are five riders by default, or six for six people" {
  expect Lineup.named("Mia,Tom").titles() == "Mia Tom Ada Bram Cleo"
  expect Lineup.named("M,T,Z,R,K").titles() == "M T Z R K"
  expect Lineup.named("M,T,Z,R,K,L").titles() == "M T Z R K L"
}

test "computer riders whose initial a person has are skipped" {
  expect Lineup.named("ann,Bob", 6).titles() == "Ann Bob Cleo Dev Esme Finn"
  expect Lineup.named("E,D,C,B,A", 6).titles() == "E D C B A Finn"
}

test "a person may have a computer rider's name" {
  lineup = Lineup.named("Cleo,Ada", 4)
  expect lineup.titles() == "Cleo Ada Bram Dev"
  expect lineup.people() == [:person("Cleo"), :person("Ada")]
}

test "any choice of initials fills every place, with different marks" {
  for chosen in 0..256 {
    names = ["a", "B", "c", "D", "e", "F", "g", "H"].filter(letter => {
      (chosen >> Int(letter.lower_ascii()[0] - 'a')) % 2 == 1
    })

    if names.size < 2 { continue }
    for count in names.size..=6 {
      lineup = Lineup.named(names.join(","), count)
      expect lineup.riders.size == count and lineup.people().size == names.size
      expect Set.of(lineup.riders.map(rider => rider.mark())).size == count
    }
  }
}

test "a bad list of people is refused, with its reason" {
  bad = each("", "Abcdefghi", "R2", " Tom", "Jo-Ann", "Zoë", "é", "@", "[", "`", "T\n")
  expect Lineup.named("Mia,{bad}") fails :bad_name
  expect Lineup.named("Mia,{each("You", "you", "yOU")}") fails :named_you
  expect Lineup.named("Mia,Young") succeeds
  expect Lineup.named("Mia,Tom,max") fails :same_initial
  expect Lineup.named("Mia") fails :too_few
  expect Lineup.named("Mia,Tom,Zoe", 2) fails :too_many
  expect Lineup.named("A,B,C,D,E,F,G") fails :too_many
}
