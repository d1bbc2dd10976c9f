form hgroup { overflow-wrap: anywhere }
