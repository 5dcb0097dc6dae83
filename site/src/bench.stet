// The page's state: the workshop that's open, today's date, and the shortlist that follows.
import locale
import time { Date }
import ./rules/made_up { made_up_workshop }
import ./rules/ranking

pub var today = local_today()

live workshop = made_up_workshop(@today)

pub live billets = @workshop.billets
pub live favorite = @workshop.favorite
pub live request = @workshop.request
pub live target = @favorite.target()
pub live favorite_name = if @favorite.name.is_empty() { "your favorite" } else { @favorite.name }
pub live shortlist = ranking.shortlist(@billets, @request, @target, @today)

// What a top of this outline would weigh in the favorite's own wood.
pub live favorite_weight = @target.map(it => it.weight_in(it.wood, @request.outline))

fn local_today() -> Date { locale.local_date(Clock.now()) else time.date(Clock.now()) }

// A billet can finish seasoning while the page is open.
task follow_the_date {
  loop {
    await sleep(1m)
    @today = local_today()
  }
}
