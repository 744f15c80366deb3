// The catalogs that one caller has sent.
import ./catalog { Catalog }
import ./locale { Locale }

pub type Shelf { catalogs: Map<Locale, Catalog> = Map() }

pub fn Shelf.new() -> Shelf { Shelf {} }

pub fn Shelf.catalog(self, locale: Locale) -> read Catalog? { @catalogs.get(locale) }

pub fn Shelf.put(edit self, take locale: Locale, take catalog: Catalog) {
  @catalogs[locale] = catalog
}
