// The pearls that the player has earned, which are kept from one visit to the next.
import json { Json }
import storage
import widgets/toasts
import ./dares { Dare }

data Hoard { dares: List<Dare> = [] }

Hoard is Json

live hoard = storage.slot("clam.pearls", Hoard {})

pub live count = Dare.all.count(has_earned)

fn has_earned(dare: Dare) -> Bool { @hoard.value.dares.has(dare) }

pub fn award(dare: Dare) {
  if has_earned(dare) { return }
  @hoard.change(it => it.dares.push(dare))
  toasts.show("You earned a pearl: {dare.title}", kind: :success)
}

pub view Pearls() {
  <section class="panel pearls" aria-label="Pearls">
    <header>
      <h2>"Pearls"</h2>
      <span class="total">"{@count} of {Dare.all.size}"</span>
    </header>
    <ul>
      for dare in Dare.all {
        <li class.earned={has_earned(dare)}>
          <span
            class="pearl"
            role="img"
            aria-label={if has_earned(dare) { "Earned" } else { "Not earned yet" }}
          ></span>
          <b>{dare.title}</b>
          {dare.goal}
        </li>
      }
    </ul>
  </section>
}
