// How deep folders may go.
