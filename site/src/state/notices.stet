// The short messages in the corner of the window.
import widgets/toasts

pub fn show(text: Str, kind: toasts.Kind = :info) {
  // A message is only added after a look at those on the page has found that it's new.
  claim before toasts.show(added) {
    last Window.find(".toast > span", "") returned showing
      and every message in showing { message.0 != added }
  }

  // Only the page knows which are showing, since the clerk can dismiss one or keep it by pointing.
  if Window.find(".toast > span", "").any(((shown, _)) => shown == text) { return }
  toasts.show(text, kind: kind)
}
