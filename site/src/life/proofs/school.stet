// The rules for a step, as they stand partway through the fish.
part of school

spec fn have_sensed_up_to(next: Int, school: School, before: Habitat, after: Habitat) -> Bool {
  identical(after.cave, before.cave)
    and after.fish.size == before.fish.size
    and every index, one in before.fish {
      has_thought = index < next and school.has_turn(index)
      after.fish[index].at == one.at
        and remembers_rightly(has_thought, one, after.fish[index], after.cave)
    }
}

spec fn have_heeded_up_to(next: Int, habitat: Habitat, before: School, after: School) -> Bool {
  every index, one in before.minds {
    if index < next and after.has_turn(index) {
      heeds_rightly(true, habitat.fish[index], habitat.cave, one, after.minds[index])
        and (not is_surprised(habitat.fish[index], habitat.cave, one)
          or after.minds[index].curiosity == 1)
    } else {
      identical(after.minds[index], one)
    }
  }
}
