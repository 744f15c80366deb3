// The catalogs that one caller has sent, or has said that it doesn't have.
import ./catalog { Catalog }
import ./locale { Locale }

pub type Holding = loaded(Catalog) | absent

// `size` is what a holding counts for against the shelf's capacity.
type Slot { holding: Holding, size: Size }

pub type Shelf { pub readonly capacity: Size, slots: Map<Locale, Slot> = Map(), used: Size = 0 }
  claim @used == @slots.values().sum(slot => slot.size) and @used <= @capacity

pub fn Shelf.new(capacity: Size) -> Shelf { Shelf { capacity } }

// Returns none if the caller has yet to say.
pub fn Shelf.get(self, locale: Locale) -> read Holding? { (try @slots.get(locale)).holding }

pub fn Shelf.catalog(self, locale: Locale) -> read Catalog? {
  if @get(locale) is some(:loaded(catalog)) { catalog } else { none }
}

pub fn Shelf.unknown_among(self, locales: [Locale]) -> List<Locale> {
  locales.filter(locale => not @slots.has(locale))
}

pub spec fn Shelf.differs_only_in(self, locale: Locale, before: Shelf) -> Bool {
  every other: Locale { other == locale or identical(@get(other), before.get(other)) }
}

// Replaces what's held for a locale. If that wouldn't fit, it changes nothing and returns false.
pub fn Shelf.put(edit self, take locale: Locale, take holding: Holding, size: Size) -> Bool {
  // A catalog is only ever found under its own locale.
  claim if result { @get(locale) is some(held) and identical(held, holding) }
  claim every other: Locale {
    if other != locale or not result { identical(@get(other), (old self).get(other)) }
  }

  used = @used - (@slots.get(locale)?.size else 0) + size
  if used > @capacity { return false }
  @slots[locale] = Slot { holding, size }
  @used = used
  true
}
