// The page's heading, with a hint about what the brew is doing.
import ./session
import ../reading { Stage }

table hint(stage: Stage) -> Str {
  :watching => "The kettle is pouring by itself. Press and hold over the cone to take it."
  :waiting  => "Press and hold to pour. The higher you hold the kettle, the harder it pours."
  :gentle   => "A gentle pour. Try to wet every part of the bed evenly."
  :hard     => "A hard pour! It digs into the bed, and shakes dust loose."
  :brimming => "The water is near the rim, so the kettle pours only when there's room."
  :draining => "The kettle is empty. The last of the water is draining."
  :shut     => "You said that's enough water, so the kettle won't pour any more."
  :finished => "That's the last drip. Lay a fresh bed to brew again."
}

pub view Heading() {
  <hgroup>
    <h1>"Pouring Over Coffee"</h1>
    // All the hints lie in one place, and only the one that applies is seen. So there's always room
    // for the longest, and a change of hint never moves the buttons below.
    <div class="hints">
      <p id="hint">{hint(session.latest.stage)}</p>
      for stage in Stage.all { <p style.visibility="hidden">{hint(stage)}</p> }
    </div>
  </hgroup>
}
