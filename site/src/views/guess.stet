// A guessed formula, and how it compares with the counts.
import big { Nat }
import ../guesses/verdicts { Trial, try_guess }
import ../state/notebook
import ./counts { CountTable }
import ./numerals { grouped, written }

pub view CountsAndGuess(name: Str, counts: List<Nat>, asked: Size) {
  live typed = notebook.entry(:guess, name)
  live attempt = try_guess(@typed, counts)
  live trial: Trial? = if @attempt is :tried(it) { it } else { none }

  <h2><label for="guess">"Guess a formula"</label></h2>
  <div class="input">
    <span class="equation">"a(n) ="</span>
    <input
      id="guess"
      key={name}
      autocomplete="off"
      autocapitalize="off"
      spellcheck="false"
      aria-describedby="verdict"
      value={@typed}
      on.input={notebook.set_entry(:guess, name, value)}
    />
  </div>
  <div id="verdict" role="status">
    match @attempt {
      :blank => <p class="muted">
        "Try " <code>"2^n"</code> ", " <code>"C(2n, n)/(n+1)"</code> " or "
        <code>"a(n-1) + a(n-2)"</code> "."
      </p>
      :unreadable(message) => <p class="verdict">{message}</p>
      :tried(found) => <Verdict found={found}/>
    }
  </div>
  <CountTable name={name} counts={counts} asked={asked} trial={@trial}/>
}

view Verdict(found: Trial) {
  match found.verdict {
    :begins_too_late => <p class="verdict">
      "Nothing was checked, since the guess only begins after size {found.counts.size - 1}."
    </p>
    :always_looks_too_far_back => <p class="verdict">
      "Nothing was checked, since the guess needs a count from before size 0 at every size from "
      "{found.guess.first_size} to {found.counts.size - 1}."
    </p>
    :skips_all_it_could_check => <p class="verdict">
      "Nothing was checked, since the guess has no value at any size from "
      "{found.guess.first_size} to {found.counts.size - 1}."
    </p>
    :agrees(agreed) => <p class="verdict agrees">
      <b>"Agrees up to size {agreed.last}"</b>
      if agreed.first > 0 { ", starting from size {agreed.first}" }
      ". That’s as far as it was checked, so it isn’t a proof."
      if found.has_skipped() { " Some sizes with no objects were skipped." }
    </p>
    :breaks(size, value, before) => <p class="verdict breaks">
      match value {
        :number(x) => {
          <b>"Differs at size {size}"</b>
          ", where it gives {written(x)} and the count is {grouped(found.counts[size])}."
        }
        :missing(trouble) => {
          <b>"Can’t be compared at size {size}"</b>
          ", where it {trouble.reason}."
        }
      }
      if before is some(agreed) and agreed.last > agreed.first {
        " It agrees from size {agreed.first} to size {agreed.last}."
      }
      if found.settles_at() is some(start) {
        " To check only the later sizes, make it end with " <code>"for n >= {start}"</code> "."
      }
    </p>
  }
}
