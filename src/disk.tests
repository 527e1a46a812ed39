// For the tests that use a fake disk. Each file of those provides its own.
import file_details
import system { FakeDisk }

with Fs, Disk, FileInfo, FileControl = FakeDisk.new()

// Puts this in shop.csv, as another program would.
pub fn write_shop_file(text: Str) { Fs.files["shop.csv"] = copy text.bytes }

pub fn read_shop_file() -> Text { Fs.files["shop.csv"].utf8_lossy() }

pub fn mode_of(path: Path) -> Int? { file_details.metadata(path, follow: true)?.mode }
