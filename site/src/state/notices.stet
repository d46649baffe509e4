import widgets/toasts
import ../patterns/measure { Refusal }

pub fn refuse(refusal: Refusal) { toasts.show(refusal.reason, kind: :warning, duration: 8s) }
