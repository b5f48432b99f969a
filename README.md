# spares
Chooses which components to duplicate, and with which models, so that a nested system is most likely
to work within limits on cost and weight.
