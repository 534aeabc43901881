// How the news is worded, and how it fits on the screen.
import random
import ./app { App }
import ./day { Danger }
import ./meerkat { Name }
import ./pictures { at }
import ./predator { Predator }
import ./screens {
  app_on, bellies, names, news_on, played, press, second_dawn, status_on, until_dune_is_caught,
}
import ./species { Species }

fn told(news: [News]) -> Text {
  sentences(news, _ => "??").map(sentence => sentence.text).join(" ")
}

// Up to all that one turn could bring, with anything from a quiet morning to four predators in
// view.
fn random_news(seed: u32) -> List<News> {
  var rng = random.new(seed), news = List<News>()
  odds = rng.float()
  hunters = [Species.jackal, :hawk, :jackal, :hawk].filter(_ => rng.chance(odds))
  var order = copy Name.all
  rng.shuffle(edit order)
  for index, species in hunters {
    if rng.chance(0.3) { news.push(:chased(order[index], species)) }
    for name in order {
      if rng.chance(odds) { news.push(:alarm(name, species)) }
    }

    news.push([News.gave_up(species), :lingers(species, 1), :lingers(species, 2)][rng.below(3)])
  }

  for name in order {
    choices: List<News> = [:too_hungry(name), :too_hungry_in_cover(name), :out_of_grubs(name)]
    if rng.chance(odds) { news.push(choices[rng.below(3)]) }
  }

  if rng.chance(odds) { news.push(:all_clear) }
  if rng.chance(odds) { news.push(:arrived(:hawk, at(0, 0))) }
  news
}

// Words that the sentence which tells of `item` must have.
fn words_for(item: News, news: [News]) -> List<Text> {
  match item {
    :too_hungry(name) => [name.title, "look for food"]
    :too_hungry_in_cover(name) => [name.title, "back on watch"]
    :out_of_grubs(name) => [name.title, "out of grubs"]
    :chased(name, species) => [name.title, species.name, "away!"]
    :alarm(name, species) => [
      name.title,
      if news.count(other => other == item) == 2 {
        "two {species.name}s"
      } else {
        "a {species.name}"
      },
      "alarm!",
    ]
    :lingers(species, turns) => [species.name, "hunt for {turns} more"]
    :gave_up(species) => [species.name, " up and leave"]
    :all_clear => ["Press r"]
    :arrived(species, _) => [species.name, "at the ?? on the map"]
    :dawn | :woke_hungry(_) => panic("no turn brings this")
  }
}

fn sentences_in(text: Str) -> List<Text> {
  text.replace(". ", ".\n").replace("! ", "!\n").lines().map(line => copy line)
}

// All that a player can read of the news, by doing what the screen says.
fn read_news(edit app: App) -> List<Text> {
  shown = sentences_in(news_on(press(edit app, "")))
  if shown.last() != some("Press Enter to read the rest.") { return shown }
  page = press(edit app, "\r").text().lines()[2..22].join(" ").replace("│", " ")
  all = sentences_in(page.words().list().join(" "))
  expect shown.size <= all.size and all[..shown.size - 1] == shown[..shown.size - 1]
  all
}

test "sentries share a sentence if they see as many of each kind" {
  expect told([
    :alarm(:fig, :hawk),
    :alarm(:cleo, :hawk),
    :alarm(:asha, :hawk),
    :alarm(:cleo, :jackal),
  ])
    == "Asha and Fig see a hawk and call the alarm! Cleo sees a jackal and a hawk and calls the alarm!"
}

test "predators who do the same thing share a sentence" {
  expect told([:chased(:fig, :hawk), :chased(:ebo, :jackal), :chased(:asha, :hawk)])
    == "Two hawks chase Asha and Fig away! A jackal chases Ebo away!"
  expect told([:lingers(:hawk, 1), :lingers(:jackal, 2), :lingers(:jackal, 1)])
    == "The jackal and the hawk will hunt for 1 more turn. The jackal will hunt for 2 more turns."
  expect told([:gave_up(:jackal), :gave_up(:jackal)]) == "Two jackals give up and leave."
}

test "hungry sentries share a sentence, but not with those who are in cover" {
  expect told([:too_hungry(:dune), :too_hungry(:bongo)])
    == "Bongo and Dune are too hungry to stand sentry, and go to look for food."
  expect told([:too_hungry_in_cover(:asha), :too_hungry(:cleo), :too_hungry_in_cover(:ebo)])
    == "Asha and Ebo are too hungry to go back on watch. Cleo is too hungry to stand sentry, and goes to look for food."
}

test "a sentry who sees two jackals says so once" {
  var app = played(18210, until_dune_is_caught)
  expect news_on(press(edit app, ""))
    == "A jackal chases Dune away! Dune sees two jackals and calls the alarm!"
}

test "the news says where a hawk has screamed" {
  var app = App.new(320)
  screen = press(edit app, "hhj1w2d3d4d5d6d___")
  expect news_on(screen) == "A hawk screams to the west, at the ?? on the map."
  expect status_on(screen) == "A mound. Watched, and in earshot of a sentry."
}

test "a starving sentry who has taken cover isn't said to go looking for food" {
  var app = app_on("6A^\n:")
  _ = press(edit app, "w____")
  app.day.predators = [Predator.new(:jackal, at(9, 0))]
  screen = press(edit app, "__").text()
  expect screen.contains("Asha  in a burrow") and screen.contains("Asha is too hungry")
  expect not screen.contains("goes to look for food")
}

test "the news doesn't send everyone back to work while a second jackal is hunting" {
  var app = App.new(2173)
  screen = press(edit app, "1w2d3d4d5d6d_r1w_rlll__r__r6d_r5w_r___r5w__").text()
  expect screen.contains("gives up and leaves") and app.day.seen_predators().size == 1
  expect not screen.contains("Press r")
}

test "the dawn news names just those who are too hungry to stand sentry" {
  var app = second_dawn()
  expect press(edit app, "").text().contains("Bongo and Dune are too hungry to stand sentry.")

  (turns, news) = each(
    (3, "Asha is too hungry to stand sentry."),
    (4, "Asha, Bongo, Cleo, Dune, Ebo and Fig are too hungry to stand sentry."),
  )
  app = app_on("6A^")
  app.day.turns_played = 24 - turns
  expect press(edit app, "w{"_".repeat(turns)}n").text().contains(news)

  app = app_on("6A^")
  app.day.turns_played = 21
  expect not press(edit app, "___n").text().contains("too hungry") and bellies(app) == [1; 6]
}

test "a busy turn's news fits, with like news in one sentence" {
  var app = played(
    78,
    "lll1whhh2d3d4d5d6d_3d_4d______rlll2w____hhh3d4d____r_5d_lll1w____r____hhh4d___"
      + "nrlll2whhh1d3d4d5d6d__4d___r3d6d____",
  )
  var news = news_on(press(edit app, ""))
  expect news.contains("Asha, Cleo, Dune, Ebo and Fig have run out of grubs, and need new orders.")
  expect news.starts_with("A jackal yips") and news.contains("Bongo is too hungry to stand sentry")
  expect not news.contains("…")

  app = played(799, "hhkk1wljjjjjjjj2wllllllllkkkkkk3whhjjjjjj4whhhhhkkkkkk5d6d_______")
  news = news_on(press(edit app, ""))
  expect news.contains("Bongo and Dune are") and news.contains("Ebo and Fig have")
  expect not news.contains("…")
}

test "any turn's news can all be read, once, with predators first and names in order" (seed: u32) {
  var app = app_on("6")
  news = random_news(seed)
  app.day.news = news
  app.day.predators = [Predator.new(:hawk, at(0, 0))]
  if each(false, true) { app.page = :danger(Danger { day: app.day, posts: [] }) }
  told = read_news(edit app)
  expect Set.of(told).size == told.size
  for item in news {
    expect told.count(sentence => words_for(item, news).all(word => sentence.contains(word))) == 1
  }

  for like in ["look for food", "back on watch", "out of grubs", " up and leave", "for 1 more"] {
    expect told.count(sentence => sentence.contains(like)) <= 1
  }

  expect told.map(sentence => sentence.contains("hungry") or sentence.contains("grubs")).is_sorted()
  for sentence in told {
    expect names.filter_map(name => sentence.find_bytes(name)).is_sorted()

    // It names nobody whom it isn't about.
    for name in names.filter(one => sentence.contains(one)) {
      expect news.any(item => {
        words = words_for(item, news)
        words.has(name) and words.all(word => sentence.contains(word))
      })
    }
  }
}

test "Enter only opens news that doesn't fit, and reading it changes nothing" {
  var app = app_on("6")
  quiet = app
  _ = press(edit app, "\r")
  expect app == quiet

  // Each sentry sees something different, and all that can follow does.
  app.day.news = [:chased(:asha, :jackal), :chased(:bongo, :hawk)]
  for who, seen in ["J", "H", "JJ", "JH", "JJH", "JJHH"] {
    for kind in seen.bytes {
      app.day.news.push(:alarm(Name.all[who], if kind == 'J' { :jackal } else { :hawk }))
    }
  }

  app.day.news += [
    :lingers(:jackal, 2),
    :lingers(:hawk, 1),
    :too_hungry(:cleo),
    :out_of_grubs(:fig),
  ]
  if each(false, true) { app.page = :danger(Danger { day: app.day, posts: [] }) }
  before = app
  expect news_on(press(edit app, "")).ends_with("! Press Enter to read the rest.")
  expect news_on(press(edit app, "", size: (80, 40))).ends_with("needs a new order.")
  expect press(edit app, "\r1mb").text().contains("Fig has run out of grubs")
  _ = press(edit app, each("\r", "_", "\x1b"))
  expect app == before
}
