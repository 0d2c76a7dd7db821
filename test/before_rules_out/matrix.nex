#NEXUS
BEGIN DATA;
DIMENSIONS NTAX=4 NCHAR=2;
FORMAT DATATYPE=STANDARD MISSING=? SYMBOLS="01";
CHARSTATELABELS
1 'cusps' / 'absent' 'present',
2 'fusion' / 'fused' 'loose';
MATRIX
'Indohyus' 00
'Pakicetus' 01
'Rodhocetus' 10
'Dorudon' {01}{01}
;
END;
