// Lets other modules' tests read traffic without signing in.
pub fn fake_viewer(buyer: Text?) -> Viewer { Viewer { buyer } }
