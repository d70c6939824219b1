// The example site, for tests to vary.
import ./site { Site }

pub const example_json: Str = embed "../examples/factory.json"

pub fn example_site() -> Site { site.read(example_json) }
