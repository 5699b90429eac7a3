admit: "documents[0]": line 12: excerpt isn't allowed here. Did you mean excerpts?
exit 1
