admit: a work can't be a translation of itself: tale-en, tale-fr
exit 1
