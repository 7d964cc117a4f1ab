import ../tank/tank { three_medusae }

// The first year's seasons begin on days 0, 12, 24 and 36, and the slug always comes on day 72.
fn hint_on_day(tip: Advice, day: Int) -> Text {
  hint(tip, three_medusae([5000, 5000, 5000], tick: 60 * day))
}

test hint_on_day {
  :watch_larva, 7         => "Nori is a larva, looking for a place on the floor to settle."
  :feed_to_bud(1), 7      => "A polyp can't reach the plankton. Feed Pip, and it will bud swimmers that can."
  :feed_to_bud(2), 72     => "The slug bites about a quarter out of each polyp that it passes. Feed Luma, so that it can bud and swim."
  :feed_to_swim(1), 7     => "A polyp can't reach the plankton. Feed Pip so that it can swim, or press Swim off, which needs no meal."
  :feed_to_swim(2), 72    => "The slug bites about a quarter out of each polyp that it passes. Feed Luma so that it can swim. Swim off needs no meal."
  :feed_to_reverse(1), 12 => "Pip is too thin to finish a reversal. A meal would give it the chance."
  :feed_to_stir(1), 36    => "Pip is nearly too thin to finish a reversal. A meal would give it some to spare."
  :feed_starving(2), 7    => "Luma is starving."
  :stir(1), 36            => "In a famine, a medusa stays calm until it's too thin to reverse. Frighten Pip while it has the reserves."
  :stir(1), 35            => "In a famine, a medusa stays calm until it's too thin to reverse. Frighten Pip while it has the reserves."
  :stir(1), 12            => "In this heat, a medusa can get too thin to reverse before it panics. Frighten Pip while it has the reserves."
  :brace, 11              => "Heatwave in 1 day. Swimmers must still have 40% by the time they panic, so even a full one may need your help."
  :brace, 33              => "Famine in 3 days. It won't frighten your swimmers in time, so be ready to stir them into reversing."
  :wait_it_out, 12        => "Polyps burn almost nothing, and won't bud until the sea is mild again."
  :enjoy, 7               => "The sea is mild. Swimmers fatten on plankton, and a current can sweep some down to the polyps."
}

test "the button beside a hint finds the animal that the hint names" {
  tip = each(
    Advice.feed_to_bud(2),
    :feed_to_swim(2),
    :feed_to_reverse(2),
    :feed_to_stir(2),
    :feed_starving(2),
    :stir(2),
    :send(2),
  )
  expect tip.subject() == 2 and hint_on_day(tip, 7).contains("Luma")
}

test tide_outlook {
  0    => "High tide in 8 days"
  479  => "High tide in 1 day"
  480  => "High tide now, 4 days left. Next in 24 days"
  719  => "High tide now, 1 day left. Next in 21 days"
  720  => "High tide in 20 days"
  1919 => "High tide in 1 day"
  1920 => "High tide now, 4 days left. Next in 24 days"
  7919 => "High tide now, 1 day left. Next in 21 days"
  7920 => "High tide in 20 days"
  9119 => "High tide in 1 day"
  9120 => "High tide now, 4 days left. Next in 24 days"
}
