// Tells apart the flows that have had the same name.

pub data Tenancy<Flow: Key + Copy + Owned> { flow: Flow, number: Int }
