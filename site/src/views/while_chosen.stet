import ../game

// Draws a sheet for whatever has been chosen, and forgets the choice when the game changes. After
// another tab's move, what was chosen may have gone, or something else may have taken its place.
pub view WhileChosen<T: Copy + Owned>(edit chosen: T?, sheet: view(T)) {
  task forget {
    restart on game.current

    @chosen = none
  }

  if @chosen is some(choice) { sheet(choice) }
}
