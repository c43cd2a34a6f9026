// The slider for the draw, and for the bottles to lay down. Those numbers carry over to later
// years, so either can be more than this year allows.
import ../game
import ./slider { Slider }

pub data Routine {
  // What the plan asks for, which is where the knob stands.
  asked: Int,
  // How many of those it gets this year.
  given: Int,
  // The bottles that there are to choose from this year.
  available: Int,
  // What last year's plan asked for.
  last_year: Int,
}

pub fn Routine.is_short(self) -> Bool { @given < @asked }

fn Routine.reading(self) -> Text {
  if @is_short() { "{@given} of {@asked}" } else { "{@given}" }
}

pub view RoutineSlider(label: Str, routine: Routine, on.slide: Int) {
  // The most that has been asked for this year, beyond what was available.
  var most_unmet = 0

  task forget_each_year {
    restart on game.house.seed, game.house.year()

    @most_unmet = 0
  }

  // The slider ends at what's available, unless one of these is further:
  // - `asked`, since the knob has to fit on it.
  // - `most_unmet`, or else the end would follow the knob down, and it couldn't be moved back.
  // - `last_year`, which can be chosen again even after Undo has brought back a lower plan.
  Routine { asked, available, last_year, .. } = routine
  reach = max(max(available, asked), max(@most_unmet, last_year))

  <Slider
    label={label}
    amount={asked}
    most={reach}
    reading={routine.reading()}
    on.slide={
      if asked > available { @most_unmet = max(@most_unmet, asked) }
      on.slide(value)
    }
  />
}
