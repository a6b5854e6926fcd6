// The order in which the page lists singers by name, which is that of the reader's language.
import locale
import ../../share/fit { Singer }

pub fn by_name(take singers: List<Singer>) -> List<Singer> {
  locale.sort_by(edit singers, singer => singer.name)
  singers
}
