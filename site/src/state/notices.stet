import widgets/toasts
import ../common/refusal { Refusal }

pub fn refuse(refusal: Refusal) { toasts.show(refusal.reason, kind: :warning, duration: 8s) }
