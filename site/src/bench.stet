// The page's state: the workshop that's open, today's date, and the shortlist that follows.
import locale
import storage
import time { Date }
import ./rules/made_up { made_up_workshop }
import ./rules/ranking
import ./rules/workshop { Workshop }

pub var today = local_today()

live made_up = storage.slot("made-up workshop", made_up_workshop(@today))
live open = @made_up.value

pub live billets = @open.billets
pub live favorite = @open.favorite
pub live request = @open.request
pub live target = @favorite.target()
pub live favorite_name = if @favorite.name.is_empty() { "your favorite" } else { @favorite.name }
pub live shortlist = ranking.shortlist(@billets, @request, @target, @today)

// What a top of this outline would weigh in the favorite's own wood.
pub live favorite_weight = @target.map(it => it.weight_in(it.wood, @request.outline))

pub fn change(make_change: pure fn(edit Workshop)) { @made_up.change(make_change) }

fn local_today() -> Date { locale.local_date(Clock.now()) else time.date(Clock.now()) }

// A billet can finish seasoning while the page is open.
task follow_the_date {
  loop {
    await sleep(1m)
    @today = local_today()
  }
}
