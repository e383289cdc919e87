// What a visitor sees: how the scheme works, and the form to sign in.
import ../../share/club { Grade }
import ../../share/looks { Look }
import ./fish { Fish }
import ./shoal { Weeds }
import ./sign_in { SignInForm }

const greeters: List<Look> = [
  Look { shape: :fantail, body: :turquoise, fins: :orange, marking: :spots },
  Look { shape: :angel, body: :yellow, fins: :charcoal, marking: :bars },
  Look { shape: :slender, body: :red, fins: :turquoise, marking: :stripe },
  Look { shape: :deep, body: :pink, fins: :violet, marking: :stripe },
  Look { shape: :veiled, body: :blue, fins: :red, marking: :plain },
  Look { shape: :catfish, body: :bronze, fins: :yellow, marking: :spots },
]

pub view Welcome() {
  <main class="flow welcome">
    <hgroup><h1>"Small Fry"</h1><p>"The breeders' scoreboard of the {club.name}"</p></hgroup>
    <div class="water aquarium show-tank" aria-hidden="true">
      <Weeds/>
      <ul class="shoal">
        for i, look in greeters key i { <li><Fish look={look}/></li> }
      </ul>
    </div>
    <div class="columns">
      <SignInForm/>
      <HowItWorks/>
    </div>
  </main>
}

pub view HowItWorks() {
  <div class="card stack">
    <h2>"How to score"</h2>
    <ol class="story">
      <li><strong>"Log a spawning"</strong>"Say whose stock the parents came from."</li>
      <li>
        <strong>"Raise the fry"</strong>"Come back and count them at {club.qualifying_days} days."
      </li>
      <li>
        <strong>"Get a vouch"</strong>
        "A member with nothing to gain confirms them. Each species scores once, for {Grade.easy.points} to {Grade.expert.points} points."
      </li>
      <li>
        <strong>"Pass them on"</strong>
        "When they score in another tank, you earn a bonus of half their points."
      </li>
    </ol>
  </div>
}
