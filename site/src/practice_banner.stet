// Offers the keeper a practice season, and tells everyone while one is running.
import router
import widgets/dialog
import ../../src/practice { Season }

pub view PracticeBanner(season: Season, is_keeper: Bool) {
  if season is :practice {
    <div class="practice row">
      <p>
        <strong>"Practice season. "</strong>
        "Try anything: every brood, entry of stock, offer and request is cleared when it ends, including your own."
      </p>
      if is_keeper {
        <button class="small end" on.click={await end_practice()}>"End practice"</button>
      }
    </div>
  } else if season is :not_begun and is_keeper {
    <div class="practice row">
      <p>"The board is empty. You can try it out with a made-up club first."</p>
      <button class="small end" on.click={await Server.practice.start()}>
        "Start a practice season"
      </button>
    </div>
  }
}

fn end_practice() {
  detail = "This clears every brood, tank, offer and request, including those that real members have added. Accounts and the species list stay."
  if await dialog.confirm(
    "End the practice season?",
    detail: detail,
    accept: "Clear the board",
    is_destructive: true,
  ) {
    await Server.practice.end()
    router.push("/")
  }
}
