// What the screens that are meant for printing share. They have none of the site's menus.
import icons { Icon }
import locale
import ./layout { Layout }

// A reset can change a letter while it's on screen, so this follows changes too.
pub view Desk(children: view()) in Layout {
  task live { await Server.follow_changes() }

  <main class="desk">children()</main>
}

// This is only shown on screen.
pub view PrintBar(title: Str, back: Href, is_empty: Bool = false) {
  <header class="print-bar">
    <a href={back}><Icon name={icons.arrow_left}/>"Back to the vote"</a>
    <h1>{title}</h1>
    <button class="primary" disabled={is_empty} on.click={Window.print()}>
      <Icon name={icons.printer}/>"Print"
    </button>
  </header>
}

// One sheet of A4.
pub view Sheet(children: view(), ...article) {
  <article class="sheet light" ...>
    <p class="site-name">"Repainting by Veto"</p>
    children()
  </article>
}

// Paper may be read anywhere, so this names the browser's time zone. The only style that does has
// seconds too, so its time is swapped for one without them.
pub fn written(moment: Moment) -> Text {
  locale.date_time(moment, date_style: :long, time_style: :long)
    .replace(locale.moment_time(moment, :medium), locale.moment_time(moment, :short))
}
