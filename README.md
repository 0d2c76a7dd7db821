# Blind Fossil Family Trees

An HTTP service where researchers independently score fossil features, then learn which of their
disagreements would change the resulting family tree.
