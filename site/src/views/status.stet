// Where a load stands.
import icons { Icon }
import ../rules/explaining
import ../rules/reviews { Review, Verdict }

table Standing | badge: Str | title: Str          | tone: Literal | icon: icons.Drawing {
  untaught     | "To teach" | "A layout to learn" | "warning"     | icons.highlighter
  held         | "Held"     | "Held"              | "danger"      | icons.octagon_pause
  ready        | "Ready"    | "Ready to release"  | "success"     | icons.circle_check
  released     | "Released" | "Released"          | "primary"     | icons.truck
}

fn standing_of(verdict: Verdict) -> Standing {
  match verdict {
    :untaught => :untaught
    :vetoed(_) | :incomplete | :refused(_) => :held
    :ready(_) => :ready
    :released(_) => :released
  }
}

pub view StatusBadge(verdict: Verdict) {
  standing = standing_of(verdict)

  <span class="badge {standing.tone}">{standing.badge}</span>
}

// `children` are the buttons for what can be done about it.
pub view StatusBanner(review: Review, children: view()) {
  standing = standing_of(review.verdict)
  detail = match review.verdict {
    :released(load) if review.skip_count > 0 =>
      "{explaining.summary(load)} {review.skip_count.with_noun("stop was", "stops were")} skipped."
    :ready(load) | :released(load) => explaining.summary(load)
    else => explaining.why_held(review) else ""
  }

  <div class="banner" data-tone={standing.tone}>
    <Icon name={standing.icon}/>
    <div class="words" role="status"><h3>{standing.title}</h3><p>{detail}</p></div>
    <div class="row">children()</div>
  </div>
}

pub view Caution(children: view()) {
  <div class="caution"><Icon name={icons.triangle_alert}/>children()</div>
}
