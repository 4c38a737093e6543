// The languages that the page comes in. site/catalogs has the translations.
import locale

pub table Language | label: Str {
  ht               | "Kreyòl"
  fr               | "Français"
  en               | "English"
}

pub view LanguageLinks() {
  <div class="row languages">
    for language in Language.all {
      <a
        href="?lang={language.name}"
        lang={language.name}
        aria-current={locale.language() == language.name}
      >
        {language.label}
      </a>
    }
  </div>
}
