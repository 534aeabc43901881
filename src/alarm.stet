// Who sees a predator, who hears of it, and what the player is told.
//
// `planned` is the troop as the player left it. Its sentries are the ones who count, even if
// they've been caught since.
part of day

// Returns the posts that called.
fn Day.sound_alarm(edit self, planned: Troop) -> List<Cell> {
  // There's an alarm exactly when a predator stands on ground that's shaded as watched.
  claim result.is_empty() == every predator in old @predators {
    shade_at(planned.ground, planned.posts(), predator.at) is :dark | :earshot_only
  }

  // Whoever is out, and near a sentry who sees a predator, makes for the nearest burrow with room.
  // Nobody else is disturbed.
  claim every who in 0..troop_size {
    before = (old @troop.meerkats)[who]
    if before.state is :out and (old self).is_warned(before.at, planned) {
      @troop.meerkats[who].at == before.at and @troop.flees_to_nearest(who, before.at)
    } else {
      @troop.meerkats[who] == before
    }
  }

  // The player is told of just those sightings, and shown just those predators.
  claim @announces_sightings_of(old self, planned) and @shows_sightings_of(old self, planned)

  claim @has_alarm() == ((old self).has_alarm() or not result.is_empty())

  // Being in earshot of a caller is the same as being warned.
  claim every who in 0..troop_size {
    here = (old @troop.meerkats)[who].at
    sight.is_in_earshot(result, here) == (old self).is_warned(here, planned)
  }

  // The alarm that the meerkats hear is the one that the player is told of.
  sightings = @sightings(planned)
  @announce(sightings)
  callers = sightings.map(sighting => sighting.post)

  prove every predator in @predators {
    sight.is_watched(planned.ground, planned.posts(), predator.at)
      == any sentry in planned.meerkats { sees(planned.ground, sentry, predator) }
  }

  prove sightings.is_empty() == every predator in @predators {
    not sight.is_watched(planned.ground, planned.posts(), predator.at)
  } by {
    cases sightings.is_empty()
    prove sightings.is_empty() or sightings.has(sightings[0])
  }

  prove every who in 0..troop_size {
    here = @troop.meerkats[who].at
    sight.is_in_earshot(callers, here) == (old self).is_warned(here, planned)
  }

  prove @announces_sightings_of(old self, planned)

  @spot_predators(planned)
  @troop.scatter(callers)
  callers
}

data Sighting { sentry: Name, post: Cell, species: Species }

fn Day.sightings(self, planned: Troop) -> List<Sighting> {
  claim every predator in @predators {
    every sentry in planned.meerkats {
      if sees(planned.ground, sentry, predator) {
        result.has(Sighting { sentry: sentry.name, post: sentry.at, species: predator.species })
      }
    }
  }

  claim every sighting in result {
    any predator in @predators {
      any sentry in planned.meerkats {
        sees(planned.ground, sentry, predator)
          and sighting
            == Sighting { sentry: sentry.name, post: sentry.at, species: predator.species }
      }
    }
  }

  claim every name: Name {
    every species: Species {
      @is_alarm_due(name, species, planned)
        == any sighting in result { sighting.sentry == name and sighting.species == species }
    }
  }

  @predators.flat_map(predator => {
    sentries = planned.meerkats.filter(
      meerkat => meerkat.is_sentry() and sight.can_see(planned.ground, meerkat.at, predator.at)
    )
    sentries.map(sentry => Sighting {
      sentry: sentry.name,
      post: sentry.at,
      species: predator.species,
    })
  })
}

fn Day.announce(edit self, sightings: [Sighting]) {
  claim every name: Name {
    every species: Species {
      @news.has(:alarm(name, species))
        == ((old @news).has(:alarm(name, species))
          or any sighting in sightings { sighting.sentry == name and sighting.species == species })
    }
  }

  claim @has_alarm() == ((old self).has_alarm() or not sightings.is_empty())

  for sighting in sightings { @news.push(:alarm(sighting.sentry, sighting.species)) }
}

fn Day.spot_predators(edit self, planned: Troop) {
  claim @shows_sightings_of(old self, planned)

  posts = planned.posts()
  for edit predator in @predators {
    if sight.is_watched(planned.ground, posts, predator.at) { predator.be_spotted() }
  }
}

spec fn Day.is_warned(self, listener: Cell, planned: Troop) -> Bool {
  any sentry in planned.meerkats {
    sentry.is_sentry()
      and sight.can_hear(sentry.at, listener)
      and any predator in @predators { sight.can_see(planned.ground, sentry.at, predator.at) }
  }
}

spec fn sees(ground: Ground, sentry: Meerkat, predator: Predator) -> Bool {
  sentry.is_sentry() and sight.can_see(ground, sentry.at, predator.at)
}

// The sentry of that name sees a predator of that kind.
spec fn Day.is_alarm_due(self, name: Name, species: Species, planned: Troop) -> Bool {
  any predator in @predators {
    predator.species == species and any sentry in planned.meerkats {
      sentry.name == name and sees(planned.ground, sentry, predator)
    }
  }
}

spec fn Day.has_alarm(self) -> Bool {
  any item in @news { item is :alarm(_, _) }
}

spec fn Day.has_alarms_of(self, other: Day) -> Bool {
  every name: Name {
    every species: Species {
      @news.has(:alarm(name, species)) == other.news.has(:alarm(name, species))
    }
  }
}

// The news has gained the alarms that were due in `before`, and no others.
spec fn Day.announces_sightings_of(self, before: Day, planned: Troop) -> Bool {
  every name: Name {
    every species: Species {
      @news.has(:alarm(name, species))
        == (before.news.has(:alarm(name, species)) or before.is_alarm_due(name, species, planned))
    }
  }
}

// Each stalker who could be seen in `before` is now on the map, and the rest are as they were.
spec fn Day.shows_sightings_of(self, before: Day, planned: Troop) -> Bool {
  @predators.size == before.predators.size and every index, was in before.predators {
    now = @predators[index]
    if was.mood is :stalking
        and any sentry in planned.meerkats { sees(planned.ground, sentry, was) } {
      now.mood is :spotted and now.at == was.at and now.species == was.species
    } else {
      now == was
    }
  }
}
