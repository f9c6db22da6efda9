// The count as a picture. Each scheme is a stroke of its paint, which thins as it's worn away.
import icons { Icon }
import ../../share/fraction { Fraction }
import ../../share/scheme { Design, Scheme }
import ../../share/veto { Tally }
import ./facade { Chip, color_of }
import ./timeline { Glimpse }

const last_frame = 400

pub view Replay(schemes: List<Scheme>, tally: Tally, is_exact: Bool) {
  var frame = last_frame
  var is_playing = false
  live total = timeline.spent(timeline.last_standing(tally))
  live each_spent = Fraction {
    parts: @total.parts.mul_int(@frame),
    scale: @total.scale.mul_int(last_frame),
  }

  live progress = F64(@frame) / F64(last_frame)
  live order = timeline.finishing_order(tally)

  task play {
    run while @is_playing

    if @frame >= last_frame { @frame = 0 }
    while @frame < last_frame {
      await sleep(25ms)
      @frame = min(@frame + 1, last_frame)
    }

    @is_playing = false
  }

  <div class="card stack">
    <ul class="strokes">
      for scheme in @order {
        Glimpse { points, households } = timeline.glimpse(tally, scheme, @each_spent)
        is_gone = points.parts.is_zero()
        <li class.gone={is_gone}>
          <div>
            <Chip design={schemes[scheme].design}/>
            <small>
              if is_gone { "Worn away" } else { "{points.written(is_exact)} left" }
              if households > 0 { " · {households} vetoing" }
            </small>
          </div>
          <div class="track">
            <Stroke
              design={schemes[scheme].design}
              tally={tally}
              scheme={scheme}
              scheme_count={schemes.size}
              total={@total.approximate()}
            />
            <div class="to-come" style.width="{100.0 - 100.0 * @progress}%"></div>
          </div>
        </li>
      }
    </ul>
    <div class="controls">
      <button on.click={@is_playing = not @is_playing}>
        if @is_playing {
          <Icon name={icons.pause}/> "Pause"
        } else {
          <Icon name={icons.play}/> "Play the count"
        }
      </button>
      <input
        type="range"
        aria-label="Moment in the count"
        min="0"
        max={last_frame}
        value={edit @frame}
        on.input={@is_playing = false}
      />
    </div>
    <p class="muted spent">
      "Each household has spent {@each_spent.written(is_exact)} points of veto."
    </p>
  </div>
}

// Across is the veto that each household has spent, and up is the scheme's stock.
view Stroke(design: Design, tally: Tally, scheme: Size, scheme_count: Size, total: F64) {
  live corners = timeline.standings(tally, scheme_count)
    .map(standing => {
      x = 100.0 * timeline.spent(standing).approximate() / total
      y = F64(veto.full_stock) - timeline.left(standing, scheme).approximate()
      Text("{x.to_fixed(1)},{y.to_fixed(1)}")
    })
    .join(" ")

  <svg viewBox="0 0 100 100" preserveAspectRatio="none" aria-hidden="true">
    <polygon points="{@corners} 100,100 0,100" fill="{color_of(design.paints.walls)}"/>
  </svg>
}
