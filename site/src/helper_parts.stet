// How a helper is shown, both to their household and to the office.
import locale
import ../../src/helpers { Helper }

pub view BarNotice(listed: Helper) {
  if not listed.barred_from.is_empty() {
    <p class="alert danger">
      "The office doesn't allow them to collect {locale.list(listed.barred_from, :disjunction)}."
    </p>
  }
}
