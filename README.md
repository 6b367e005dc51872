# wedge
Separates a barcode scanner's bursts from human typing on one keyboard stream.
