# Loyalty checkout dialogue
A TCP server that leads a convenience store register through scanning, member offers and payment,
and works out refunds when bundled items come back.
