fn told(news: [News]) -> Text {
  sentences(news, _ => "??").map(sentence => sentence.text).join(" ")
}

test "sentries share a sentence if they see as many of each kind" {
  expect told([
    :alarm(:fig, :hawk),
    :alarm(:cleo, :hawk),
    :alarm(:asha, :hawk),
    :alarm(:cleo, :jackal),
  ])
    == "Asha and Fig see a hawk and call the alarm! Cleo sees a jackal and a hawk and calls the alarm!"
}

test "predators who do the same thing share a sentence" {
  expect told([:chased(:fig, :hawk), :chased(:ebo, :jackal), :chased(:asha, :hawk)])
    == "Two hawks chase Asha and Fig away! A jackal chases Ebo away!"
  expect told([:lingers(:hawk, 1), :lingers(:jackal, 2), :lingers(:jackal, 1)])
    == "The jackal and the hawk will hunt for 1 more turn. The jackal will hunt for 2 more turns."
  expect told([:gave_up(:jackal), :gave_up(:jackal)]) == "Two jackals give up and leave."
}

test "hungry sentries share a sentence, but not with those who are in cover" {
  expect told([:too_hungry(:dune), :too_hungry(:bongo)])
    == "Bongo and Dune are too hungry to stand sentry, and go to look for food."
  expect told([:too_hungry_in_cover(:asha), :too_hungry(:cleo), :too_hungry_in_cover(:ebo)])
    == "Asha and Ebo are too hungry to go back on watch. Cleo is too hungry to stand sentry, and goes to look for food."
}
