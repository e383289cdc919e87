// A member's shoal, which has one fish for each species that they've scored.
import ../../src/catalog { ListedSpecies }
import ./fish { Fish }

pub view Shoal(shoal: [ListedSpecies], ...div) {
  <div class="water aquarium" ...>
    <Weeds/>
    <ul class="shoal">
      for listed in shoal {
        <li>
          <a
            href="/species/{listed.id}"
            data-tip={listed.species.name}
            aria-label={listed.species.name}
          >
            <Fish look={listed.species.look}/>
          </a>
        </li>
      }
    </ul>
  </div>
}

pub view Weeds() {
  <svg class="weeds" viewBox="0 0 80 80" aria-hidden="true">
    <path d="M40 80C26 56 48 40 34 8C58 36 38 56 46 80Z" fill="#3aa876"/>
    <path
      d="M50 80C48 60 66 50 62 26C76 52 56 62 56 80ZM30 80C28 66 14 60 16 42C24 58 36 62 36 80Z"
      fill="#6cc78f"
    />
    <path d="M44 80q4 -11 14 -9t10 9ZM20 80q5 -8 13 0Z" fill="#93a3ad"/>
  </svg>
}
