// Where a load stands.
import icons { Icon }
import ../rules/explaining
import ../rules/reviews { Review, Verdict }

pub view StatusBadge(verdict: Verdict) {
  match verdict {
    :untaught => <span class="badge warning">"To teach"</span>
    :incomplete | :refused(_) => <span class="badge danger">"Held"</span>
    :ready(_) => <span class="badge success">"Ready"</span>
    :released(_) => <span class="badge">"Released"</span>
  }
}

// `children` are the buttons for what can be done about it.
pub view StatusBanner(review: Review, children: view()) {
  reason = explaining.why_held(review) else ""

  match review.verdict {
    :untaught => <Banner
      tone="warning"
      icon={icons.highlighter}
      title="A layout to learn"
      detail="{reason} Highlight one stop, and the page finds the others."
    >
      children()
    </Banner>
    :incomplete | :refused(_) => <Banner
      tone="danger"
      icon={icons.octagon_pause}
      title="Held"
      detail={reason}
    >
      children()
    </Banner>
    :ready(load) => <Banner
      tone="success"
      icon={icons.circle_check}
      title="Ready to release"
      detail={explaining.summary(load)}
    >
      children()
    </Banner>
    :released(load) => <Banner
      tone="done"
      icon={icons.truck}
      title="Released"
      detail={explaining.summary(load)}
    >
      children()
    </Banner>
  }
}

view Banner(tone: Literal, icon: icons.Drawing, title: Str, detail: Str, children: view()) {
  <div class="banner" data-tone={tone}>
    <Icon name={icon}/>
    <div class="words" role="status"><h3>{title}</h3><p>{detail}</p></div>
    <div class="row">children()</div>
  </div>
}

pub view Caution(children: view()) {
  <div class="caution"><Icon name={icons.triangle_alert}/>children()</div>
}
