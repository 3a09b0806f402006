// Stet starts from a file of this name to prove what no export reaches, which here is the laws
// about whole statements. Every other claim is beside its code.

import ./statement_laws
