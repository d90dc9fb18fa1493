// A dialog in which the tortoise shows how it got its cards.
import icons { Icon }
import widgets/dialog { Dialog }
import ./deck { deck_of }
import ./finder { Finding }
import ./fit { Flaw }
import ./guesses { Guess }
import ./line { Line }
import ./paths { box_around, line_path, round_color, trail_path }
import ./speech { read_aloud }
import ./trail { lay_trail, waypoints }
import ./working { count_tried, roundings, shortlist }

pub view Explanation(line: Line, finding: Finding, on.close) {
  <Dialog class="explanation" aria-label="How I worked it out" on.close={on.close()}>
    <header>
      <h2>"How I worked it out"</h2>
      <button class="icon ghost" aria-label="Close" on.click={on.close()}>
        <Icon name={icons.x}/>
      </button>
    </header>
    if finding.winner is some(winner) {
      <div class="pair">
        <Pieces line={line} winner={winner}/>
        <Roundings winner={winner}/>
      </div>
    }
    <Contest line={line} finding={finding}/>
  </Dialog>
}

view Pieces(line: Line, winner: Guess) {
  <section>
    <h3>"I cut your line into pieces"</h3>
    <p>"I kept {winner.pieces.size}. Each color is one time through the cards."</p>
    <svg
      class="pieces"
      viewBox={box_around(line.points)}
      role="img"
      aria-label="Your line, in pieces"
    >
      <path class="sketch" d={line_path(line.points)}/>
      for i, piece in winner.pieces key i {
        <path
          class="piece"
          stroke={round_color(i / winner.hunch.period)}
          d={line_path(piece.points)}
        />
      }
      for i, piece in winner.pieces key i {
        <path class="cut" d={line_path([piece.end(), piece.end()])}/>
      }
    </svg>
  </section>
}

view Roundings(winner: Guess) {
  <section>
    <h3>"I smoothed out the wobbles"</h3>
    <p>"These are the steps and degrees that you drew, and the cards that I made of them."</p>
    <ul class="roundings">
      for i, row in roundings(winner) key i {
        <li>
          <span>{row.drawn.map(number => "{number}").join(", ")}</span>
          <Icon name={icons.arrow_right}/>
          <b>{read_aloud(row.card)}</b>
        </li>
      }
    </ul>
  </section>
}

view Contest(line: Line, finding: Finding) {
  <section>
    if finding.guesses.is_empty() {
      <h3>"I looked for a repeat"</h3>
      <p>"I need to see something two or three times over. I didn't, so I copied your line."</p>
    } else {
      <h3>"I tried {count_tried(finding).with_noun("recipe", "recipes")}"</h3>
      if finding.winner is none {
        <p>"None of them fits, so I copied your line. Here are some that I tried."</p>
      } else {
        <p>"Of the ones that fit your line, the one with the fewest cards wins."</p>
      }
      <ul class="rivals">
        for guess in shortlist(finding, 4) key guess.recipe.card_count() {
          <Rival line={line} guess={guess} has_won={finding.winner?.recipe == guess.recipe}/>
        }
      </ul>
    }
  </section>
}

view Rival(line: Line, guess: Guess, has_won: Bool) {
  live legs = lay_trail(deck_of(guess.recipe), guess.start)

  <li class.won={has_won}>
    <svg viewBox={box_around(line.points + waypoints(@legs))} aria-hidden="true">
      <path class="sketch" d={line_path(line.points)}/>
      <path class="attempt" class.misfit={not guess.fit.is_close()} d={trail_path(@legs)}/>
    </svg>
    <b>"{guess.recipe.card_count()} cards"</b>
    <span>
      if has_won {
        <Icon name={icons.trophy}/>"The winner!"
      } else if guess.fit.is_close() {
        "Fits, but it's longer"
      } else {
        {complaint(guess.fit.worst_flaw)}
      }
    </span>
  </li>
}

table complaint(flaw: Flaw) -> Str {
  :lengths    => "Wrong lengths"
  :turns      => "Wrong turns"
  :curves     => "Wrong shape"
  :corners    => "Misses a corner"
  :drift      => "Wanders off"
  :changes    => "Misses a change of size"
  :gap        => "Doesn't join up"
  :standstill => "Doesn't move along with it"
}
