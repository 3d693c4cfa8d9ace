// The title, and the way from one kitchen to another.
import icons { Icon }
import ../rules/deal { Number }
import ../state/session
import ../state/stage
import ./help { Help }

pub view Masthead() {
  var shows_help = false

  <header>
    <h1>"Rehearsals for Belling the Cat"</h1>
    // The tally would give away the ending of a run that's still playing.
    if session.cats_belled > 0 and not stage.is_premiere {
      <span id="tally">
        <Icon name={icons.bell}/>"{session.cats_belled.with_noun("cat", "cats")} belled"
      </span>
    }
    <nav aria-label="Kitchens">
      <KitchenLink
        number={Number.of(session.number - 1)}
        label="Previous kitchen"
        icon={icons.chevron_left}
      />
      <b id="kitchen-number">"Kitchen {session.number}"</b>
      <KitchenLink
        number={Number.of(session.number + 1)}
        label="Next kitchen"
        icon={icons.chevron_right}
      />
    </nav>
    if session.terms == :cooks {
      <a class="button ghost" href="?kitchen={session.next_ordinary_kitchen}">
        "Ordinary kitchens"
      </a>
    }
    <a class="button ghost" href="?kitchen={session.next_cooks_kitchen}">
      <Icon name={icons.chef_hat}/>"Cook's kitchens"
    </a>
    <button class="ghost" on.click={@shows_help = true}>
      <Icon name={icons.book_open}/>"How to play"
    </button>
  </header>
  if @shows_help { <Help on.close={@shows_help = false}/> }
}

view KitchenLink(number: Number?, label: Str, icon: icons.Drawing) {
  if number is some(kitchen) {
    <a class="button ghost icon" href="?kitchen={kitchen}" aria-label={label}>
      <Icon name={icon}/>
    </a>
  } else {
    <button class="ghost icon" aria-label={label} disabled><Icon name={icon}/></button>
  }
}
