// The languages that the page comes in. site/catalogs has the translations.
import locale
import router

pub table Language | label: Str {
  ht               | "Kreyòl"
  fr               | "Français"
  en               | "English"
}

// This screen in that language. It keeps the fragment, which is where a mailed link has its code.
pub fn Language.link(self) -> Href {
  fragment = router.fragment()
  if fragment.is_empty() { "?lang={@name}" } else { "?lang={@name}#{fragment}" }
}

pub view LanguageLinks() {
  <div class="row languages">
    for language in Language.all {
      <a
        href={language.link()}
        lang={language.name}
        aria-current={locale.language() == language.name}
      >
        {language.label}
      </a>
    }
  </div>
}
