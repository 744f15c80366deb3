// The catalogs that one caller has sent, or has said that it doesn't have.
import ./catalog { Catalog }
import ./locale { Locale }

pub type Holding = loaded(Catalog) | absent

pub type Shelf { holdings: Map<Locale, Holding> = Map() }

pub fn Shelf.new() -> Shelf { Shelf {} }

// Returns none if the caller has yet to say.
pub fn Shelf.get(self, locale: Locale) -> read Holding? { @holdings.get(locale) }

pub fn Shelf.unknown_among(self, locales: [Locale]) -> List<Locale> {
  locales.filter(locale => not @holdings.has(locale))
}

pub fn Shelf.put(edit self, take locale: Locale, take holding: Holding) {
  @holdings[locale] = holding
}
