import browser
import icons { Icon }
import locale
import ../game
import ../game_dialog { GameDialog }
import ../rules/claims
import ../rules/standings
import ../show/portrait
import ../verdict { verdict }
import ./label { Label }
import ./pebble_file { Contents }
import ./record
import ./shelf
import ./store { Shelved }

pub view ShelfButton() {
  <button on.click={shelf.open()}>"Shelf"</button>
}

pub view Shelf() {
  <GameDialog class="shelf" aria-label="Your shelf" on.close={shelf.close()}>
    <header>
      <h2>"Your shelf"</h2>
      <button autofocus on.click={shelf.close()}><Icon name={icons.x}/>"Close"</button>
      <Record/>
      if shelf.was_refused { <p role="alert">"The browser wouldn't save that change."</p> }
    </header>
    <div class="boards" tabindex="-1">
      match shelf.listing {
        :loading => {}
        :unavailable => <p class="note">"This browser won't let the page read its shelf."</p>
        :found([]) => <p class="note">
          "The shelf is empty. Finish a race, win or lose, and its pebble is kept here."
        </p>
        :found(pebbles) => <ul aria-label="Pebbles, newest first">
          for one in pebbles key (one.at, one.label?.race_id) { <Place one={one}/> }
        </ul>
      }
    </div>
  </GameDialog>
}

view Record() {
  totals = record.totals

  <ul class="record" aria-label="Your record">
    <li>"{totals.races.with_noun("race", "races")} finished"</li>
    <li>{totals.wins.with_noun("win", "wins")}</li>
    <li>"{totals.eyes.with_noun("eye", "eyes")} claimed"</li>
  </ul>
}

view Place(one: Shelved) {
  name = one.label.map(label => "stone no. {label.stone}") else "the unknown stone"

  <li>
    if one.label is some(label) and one.contents is some(contents) {
      <button class="pebble plain" on.click={take_down(label, contents)}>
        <canvas
          width={portrait.size}
          height={portrait.size}
          aria-hidden="true"
          on.mount={paint(element, contents.picture)}
        ></canvas>
        <strong>"Stone no. {label.stone}"</strong>
      </button>
    } else {
      <div class="pebble damaged">
        <span><Icon name={icons.triangle_alert}/>"Damaged"</span>
        <strong>
          if one.label is some(label) { "Stone no. {label.stone}" } else { "Unknown stone" }
        </strong>
      </div>
    }
    <div class="tag">
      if one.label is some(label) { <p>{locale.moment_date(label.raced_at)}</p> }
      if one.contents is some(contents) {
        finders = claims.finders_in(contents.pebble.claims)
        <p>{verdict(finders)}</p>
        <p>"You found {standings.eyes_of(:you, finders).with_noun("eye", "eyes")}"</p>
      } else {
        <p>"Its saved copy can't be opened."</p>
      }
      <footer>
        if one.label is some(label) {
          <button
            class="favorite"
            aria-label="Favorite, {name}"
            aria-pressed={label.is_favorite}
            on.click={shelf.mark(one.at, label.race_id, not label.is_favorite)}
          >
            <Icon name={icons.star}/>"Favorite"
          </button>
        }
        <button class="remove" aria-label="Remove {name}" on.click={shelf.ask_to_remove(one)}>
          "Remove"
        </button>
      </footer>
    </div>
  </li>
}

fn take_down(label: Label, contents: Contents) {
  game.take_down(label.stone, contents.pebble)
  shelf.close()
}

fn paint(canvas: HTMLCanvasElement, picture: [u8]) {
  pen = canvas.get_context("2d") else return
  image = ImageData(portrait.size, portrait.size)
  image.data.update((edit pixels) => pixels.copy_from(picture))
  pen.put_image_data(image, 0, 0)
}
