// The rules for a step, as they stand partway through the fish.
part of school

spec fn have_sensed_up_to(next: Int, school: School, before: Habitat, after: Habitat) -> Bool {
  identical(after.cave, before.cave)
    and after.fish.size == before.fish.size
    and every index, one in before.fish {
      has_thought = index < next and school.has_turn(index)
      after.fish[index].at == one.at
        and remembers_rightly(has_thought, one, after.fish[index], after.cave)
    }
}

spec fn have_swum_up_to(next: Int, before: Habitat, after: Habitat) -> Bool {
  identical(after.cave, before.cave)
    and after.fish.size == before.fish.size
    and every index, one in before.fish {
      if index < next {
        identical(after.fish[index].memory, one.memory)
          and has_come_from(one.at, after.fish[index], after.cave)
      } else {
        identical(after.fish[index], one)
      }
    }
}
