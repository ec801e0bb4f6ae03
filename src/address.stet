// What a link or a file's name says about which product or variant it's for.
import ./vocabulary { terms_in }

// Returns the part of an address or a file name that names a product, such as the "kenya" of
// /products/kenya?variant=2, kenya.html or kenya/250g/index.html. If the path names none, its
// query does.
pub fn slug(address: Str) -> Text {
  (path, query) = address.cut('#').0.cut('?')
  names = path.split('/').map(name => name.trim_suffix(".html").trim_suffix(".htm"))
  last = names.last_where(name => name is not "" | "index" | "p" and not is_size(name)) else ""
  is_generic = last is "" | "product" | "products" | "item" | "shop" | "store"
    or last.cut_last('.').1 is some("php" | "asp" | "aspx" | "jsp")
    or (path.contains("://") and path.split('/').get(2) == last)
  if not is_generic { return last.lower_ascii() }

  parameters = (query else "").split('&').filter(parameter => {
    not (parameter.is_empty()
      or ["variant=", "attribute_", "utm_"].any(prefix => parameter.starts_with(prefix)))
  })

  if parameters.is_empty() { last.lower_ascii() } else { "{last}?{parameters.join("&")}" }
}

fn is_size(name: Str) -> Bool { terms_in(name) is [:bag(_)] }

// An address such as /products/kenya?variant=41 identifies a variant as a SKU would.
pub fn link_code(address: Str) -> Text? {
  query = try address.cut('#').0.cut('?').1
  variant = try query.split('&').filter_map(each => each.strip_prefix("variant=")).first()
  product = slug(address)
  if product.is_empty() or variant.is_empty() { none } else { "{product}{link_mark}{variant}" }
}

const link_mark = "?variant="  // No other code has this, since they're in capitals.

pub fn is_link_code(code: Str) -> Bool { code.contains(link_mark) }
