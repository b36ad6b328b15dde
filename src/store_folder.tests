// The tests of the modules that keep files make their store in the folder "store".
pub fn find_store() -> StoreFolder { StoreFolder.open("store") }
